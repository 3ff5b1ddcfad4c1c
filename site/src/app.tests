import test_tabs { open_tab, role }

test "the lawn is drawn" with test_tabs { expect open_tab("/").is_visible(role(:img, "The lawn")) }
