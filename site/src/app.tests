import test_tabs { open_tab }
import ./driving { tint_at }

with test_tabs

test "each corner of the bare site has the tint of its own exit" {
  tab = open_tab("/")
  expect [tint_at(tab, 1, 1), tint_at(tab, 99, 1)] == ["gardens", "wetland"]
  expect [tint_at(tab, 1, 69), tint_at(tab, 99, 69)] == ["drain", "creek"]
}
