// Why an explanation can't quote the password, or the user's details.
part of checker

// A stock line is one that can be written from the policy alone, before there's any password.
spec fn is_stock_line(line: Text, judging: Policy) -> Bool {
  (any is_accepted: Bool {
    any band: Band? {
      line == verdict.heading(judging.config.name, is_accepted, band)
    }
  })
    or (any rule in judging.rules() { line == rule.line() })
    or any tip in judging.tips() { line == tip.line() }
}

proof fn a_verdicts_line_is_stock(judging: Policy, judged: Verdict, line: Text) {
  require judging.could_give(judged) and judged.has_line(line)

  claim is_stock_line(line, judging)

  prove if any rule in judged.unmet { line == rule.line() } {
    any rule in judging.rules() { line == rule.line() }
  }
}

pub proof fn an_explanation_has_only_stock_lines(
  checker: Checker,
  password: Str,
  user_details: [Text],
) {
  require checker.check(password, user_details) returns _

  spec report = checker.check(password, user_details)

  claim every line in report.lines() {
    (any judging in checker.policies { is_stock_line(line, judging) })
      or any conflict in checker.conflicts() { line == conflict.line() }
  }

  prove every at in 0..checker.policies.size {
    every line: Text {
      if report.verdicts[at].has_line(line) { is_stock_line(line, checker.policies[at]) }
    }
  } by {
    a_verdicts_line_is_stock(checker.policies[at], report.verdicts[at], line)
  }
}
