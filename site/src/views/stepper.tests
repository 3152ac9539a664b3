import test_tabs { open_tab, role }
import ../rules/counts { Field }
import ../secretary { enter }

with test_tabs

test "every number field keeps a number in its range, and otherwise says what the range is" {
  minimums: List<(Text, Int)> = [("Minimum attendance", 1), ("Minimum yes votes", 1)]
  (label, least) = each(Field.all.map(field => ("{field.label}", 0)) + minimums)
  complaint = "“{label}” takes a whole number from {least} to 60."

  tab = open_tab("/")
  enter(tab, label, "{least}")
  expect tab.value(role(:field, label)) == "{least}" and not tab.is_visible(complaint)
  enter(tab, label, "60")
  expect tab.value(role(:field, label)) == "60" and not tab.is_visible(complaint)
  enter(tab, label, "{each(least - 1, 61)}")
  expect tab.value(role(:field, label)) == "60" and tab.is_visible(complaint)
}
