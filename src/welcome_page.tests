import ./screens { after, right }

test "the rules let her believe Gran, who owns up to having been alone" {
  expect after("{right}3{right}3n12\r").contains("I was alone in the Bedroom")
  expect after("?").contains("What a fibber owns up to is always true")
}
