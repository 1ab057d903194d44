import ../testing/keyboard { tab }
import ../testing/screens { compared }

test "the file's name gets stand-ins in the heading" {
  var screen = screens.inspect([], name: "a\x1b\u{202e}b")
  expect screen.render().text().starts_with("a<ESC><RLO>b")
}

test "the heading has each input's name, counts and oddities, and the verdict" {
  lines = compared("ab", "a\u{200b}b").text().lines()
  expect lines[..3].map(line => line.words().list().join(" ")) == [
    "A old.txt 2 bytes, 2 code points, 2 characters",
    "B new.txt 5 bytes, 3 code points, 3 characters",
    "1 difference 0 oddities in A, 1 in B",
  ]
  expect compared("a\u{200b}", "a\u{200b}").text().contains("\nIdentical ")
  expect compared("", "", "d" + tab).text().contains("\nIdentical ")
  expect compared("a".repeat(2001), "b".repeat(2001)).text().contains("(rough lineup)")
  expect not compared("a".repeat(2000), "b".repeat(2000)).text().contains("rough")
}
