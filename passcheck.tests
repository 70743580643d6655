// The example in README.md.
fn refusal(policy_json: Str, password: Str) -> Text? {
  product = Checker.new([parse(policy_json)])
  report = product.check(password, ["Marta Nowak", "1983-05-17"])
  if report.is_accepted() { none } else { report.explain() }
}

const shop = `{"name": "shop", "min_length": 8, "max_length": 64}`

expect refusal(shop, "plum tractor, 9 owls") is none
expect refusal(shop, "Marta170583") is some(text) and text.contains("your own details")
