// One check of a password against several policies.
part explanation_rules

import ./bands { Band }
import ./clashes
import ./config { Config }
import ./conflicts { Conflict, leaves_no_room }
import ./folding
import ./policy { Policy }
import ./verdict { Advice, Unmet, Verdict }

pub type Checker {
  pub readonly policies: List<Policy>,
  // The policies whose rules for characters clash. Finding them can take a search of Unicode.
  clashing: List<Text>,
}
  // With no policies, every password would be accepted.
  claim @policies.size > 0
  claim @clashing.is_empty() == clashes.some_password_fits(configs_of(@policies))
  claim @clashing.is_empty() or clashes.are_the_culprits(configs_of(@policies), @clashing)

spec fn configs_of(policies: [Policy]) -> [Config] {
  policies.map(each_policy => each_policy.config)
}

pub type SetupError = no_policies | repeated_name(Text)

SetupError is Shown {
  fn text(self) -> Text {
    match self {
      :no_policies => "there are no policies"
      :repeated_name(name) => "two policies are named {name}"
    }
  }
}

// A verdict for each policy, in the order that they were given.
pub data Report { verdicts: List<Verdict>, conflicts: List<Conflict> }

pub fn Checker.new(configs: [Config]) -> Checker fails SetupError {
  claim if succeeds {
    result.policies.size == configs.size
      and every at in 0..configs.size { result.policies[at].config == configs[at] }
  }

  claim succeeds
    == (configs.size > 0 and every at in 0..configs.size {
      every earlier in 0..at { configs[earlier].name != configs[at].name }
    })

  if configs.is_empty() { fail SetupError.no_policies }
  var names = Set<Text>()
  for each_config in configs {
    if not names.add(each_config.name) { fail SetupError.repeated_name(each_config.name) }
  }

  policies = configs.map(each_config => Policy.new(each_config))
  Checker { policies, clashing: clashes.blame(configs) }
}

// If there are any, no password can be accepted.
pub fn Checker.conflicts(self) -> List<Conflict> {
  claim result.is_empty()
    == (@clashing.is_empty() and every demanding in @policies {
      every limiting in @policies { not leaves_no_room(demanding.config, limiting.config) }
    })

  // A clash of character rules comes last, and every other conflict is between two policies.
  claim if not @clashing.is_empty() {
    result.last() is some(:characters(names)) and names == @clashing
  }

  claim every at, conflict in result {
    (at == result.size - 1 and not @clashing.is_empty()) or any demanding in @policies {
      any limiting in @policies { conflict.describes(demanding.config, limiting.config) }
    }
  }

  claim every demanding in @policies {
    every limiting in @policies {
      if leaves_no_room(demanding.config, limiting.config) {
        any conflict in result { conflict.describes(demanding.config, limiting.config) }
      }
    }
  }

  var found = @policies.flat_map(demanding => {
    @policies.filter_map(limiting => conflicts.between(demanding.config, limiting.config))
  })

  if not @clashing.is_empty() { found.push(:characters(@clashing)) }
  found
}

// The longest password that every policy allows.
fn Checker.max_length(self) -> config.Length {
  claim every each_policy in @policies { result <= each_policy.config.max_length }
  claim any each_policy in @policies { result == each_policy.config.max_length }

  @policies.map(each_policy => each_policy.config.max_length).min()
    else panic("a checker has a policy")
}

pub fn Checker.check(self, password: Str, user_details: [Text] = []) -> Report {
  claim result.verdicts.size == @policies.size
  claim every at in 0..@policies.size {
    result.verdicts[at] == @policies[at].judge(password, user_details, @max_length())
  }

  claim result.is_accepted() == every each_policy in @policies {
    each_policy.judge(password, user_details, @max_length()).is_accepted()
  }

  // Policies that all accept some password are never said to contradict each other.
  claim if result.is_accepted() { result.conflicts.is_empty() }

  claim every at in 0..@policies.size { @policies[at].could_give(result.verdicts[at]) }

  // The conflicts are the same for every password.
  claim result.conflicts == @conflicts()

  // A clash takes this for granted, so a password that belied it would make the report false.
  if not @clashing.is_empty() and not folding.looks_joined(folding.characters(password)) {
    panic("joining accents left a character that it should have changed")
  }

  prove if not @clashing.is_empty() and folding.characters(password).size > 0 {
    any each_policy in @policies {
      not clashes.fits(each_policy.config, folding.characters(password))
    }
  }

  max_length = @max_length()
  Report {
    verdicts: @policies.map(each_policy => each_policy.judge(password, user_details, max_length)),
    conflicts: @conflicts(),
  }
}

// A report's advice never pulls both ways, and it only says "Make it longer" if there's room.
pub proof fn a_reports_advice_can_be_followed(
  checker: Checker,
  password: Str,
  user_details: [Text],
) {
  claim if checker.check(password, user_details) returns report {
    if report.advises(:lengthen) {
      not report.advises(:shorten) and every each_policy in checker.policies {
        folding.characters(password).size < each_policy.config.max_length
      }
    }
  }

  claim if checker.check(password, user_details) returns report {
    every length: Int {
      not (report.advises(:use_passphrase(length)) and report.advises(:shorten))
    }
  }
}

// Nobody is told to padded_length a length that some policy would refuse.
pub proof fn no_tip_names_too_great_a_length(
  checker: Checker,
  password: Str,
  user_details: [Text],
  length: Int,
) {
  claim if checker.check(password, user_details) returns report {
    if report.advises(:use_passphrase(length)) {
      every each_policy in checker.policies { length <= each_policy.config.max_length }
    }
  }
}

spec fn Report.advises(self, tip: Advice) -> Bool {
  any each_verdict in @verdicts { each_verdict.advice.has(tip) }
}

pub fn Report.is_accepted(self) -> Bool {
  @verdicts.all(each_verdict => each_verdict.is_accepted())
}

// The weakest band that any policy gave, or none if the password is too long for them all.
pub fn Report.band(self) -> Band? {
  claim (result is none) == every each_verdict in @verdicts { each_verdict.band is none }
  claim if result is some(weakest) {
    (any each_verdict in @verdicts { each_verdict.band == weakest })
      and every each_verdict in @verdicts {
        if each_verdict.band is some(band) { Int(weakest) <= Int(band) }
      }
  }

  @verdicts.filter_map(each_verdict => each_verdict.band).min_by(band => Int(band))
}

fn Report.lines(self) -> List<Text> {
  claim every line in result {
    (any each_verdict in @verdicts { each_verdict.has_line(line) })
      or any conflict in @conflicts { line == conflict.line() }
  }

  // Nothing is left out.
  claim every each_verdict in @verdicts {
    every line in each_verdict.lines() { result.has(line) }
  }

  claim every conflict in @conflicts { result.has(conflict.line()) }

  @verdicts.flat_map(each_verdict => each_verdict.lines())
    + @conflicts.map(conflict => conflict.line())
}

pub fn Report.explain(self) -> Text {
  // Nothing is added to the lines, which are what the proof of
  // `an_explanation_has_only_stock_lines` is about.
  claim result == @lines().join("")

  @lines().join("")
}
