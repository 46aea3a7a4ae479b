import test_tabs { open_tab, role }

with test_tabs

test "a test begins with the invoice, and is still open after a reload" {
  tab = open_tab("/")
  tab.type("The joint", " Topside ")
  tab.type("Invoice price", "60")
  tab.click("Begin the test")
  tab.reload()
  expect tab.is_visible("Topside") and not tab.is_visible("Begin the test")
}

test "a test can't begin without a price and a portion" {
  tab = open_tab("/")
  tab.click("Begin the test")
  expect tab.texts(role(:alert)) == ["Write the price in pounds, such as 64.50, up to 10000."]
  expect tab.is_focused("Invoice price")
  tab.type("Invoice price", "60")
  tab.type("One portion", "6")
  tab.click("Begin the test")
  expect tab.texts(role(:alert)) == ["A portion is from 50 to 1000 whole grams."]
}
