// Which tips are given. passphrases.tests has the tip about a passphrase.
import server/scenarios { run_command }
import ./main { with_tool }
import ./policy { shop }

test "advice names the patterns that lowered the score, in a fixed order" {
  expect shop().judge("qwerty2027marta", ["Marta"]).advice
    == [:avoid_details, :avoid_dates, :avoid_keyboard_runs, :lengthen]
  expect shop().judge("abcdefabcdef").advice == [:avoid_repeats, :avoid_sequences, :lengthen]
}

test "advice never asks for more than the policy's longest password" {
  expect shop().judge("x".repeat(20)).advice == [:avoid_repeats]
}

test "no policy says to lengthen a password that another has no room for" with scenarios {
  with_tool(() => {
    (password, longer, shorter) =
      each(("password123", 0, 1), ("password12", 0, 0), ("password1", 2, 0))
    together = run_command("check shop.json legacy.json", input: password).stdout
    expect together.count("Make it longer") == longer
    expect together.count("Make it shorter") == shorter
    expect run_command("check shop.json", input: password).stdout.contains("Make it longer")
  })
}

test "a strong password needs no advice, unless it's refused" {
  expect shop().judge("zqé8x#mw2v猫h%t2027").advice == []
  expect shop().judge("zqé8x#mw2v猫h%tacme").advice == [:start_over, :avoid_words]
}

// A password that's refused only for its characters can have no tip at all.
test "the shop, which has no rules for characters, never refuses without advice" (password: Text) {
  judged = shop().judge(password)
  expect judged.is_accepted() or not judged.advice.is_empty()
}
