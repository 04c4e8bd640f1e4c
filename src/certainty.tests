// Games in which a rider who knows the stop keeps a certain seat. rival.tests compares many more
// such choices with a model.
import server/scenarios
import ./golden { check_golden }

test "a computer rider keeps a certain seat on the last beat" with scenarios {
  check_golden("certain_rival")
}

test "a computer rider crosses to a certain seat" with scenarios {
  check_golden("certain_crossing")
}

test "advice keeps a certain seat, when the hints rule out every later beat" with scenarios {
  check_golden("certain_advice")
}

test "private advice keeps a certain seat that's two steps away" with scenarios {
  check_golden("certain_in_private")
}

test "advice that's already certain stands, though it's last in the menu" with scenarios {
  check_golden("certain_already")
}
