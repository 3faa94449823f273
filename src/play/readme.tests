// README.md's first game runs as it's shown.
import ./player { Player, min_columns, min_rows }

const readme: [u8] = embed "../../README.md"

table in_words(key: Char) -> Text {
  ' '    => "Space"
  '\x1b' => "Esc"
  else   => "`{key}`"
}

test "the keys of README.md's first game bring up its pictures" {
  page = readme.utf8_lossy()
  pictures = page.split_text("```text\n").list()[1..].map(rest => rest.cut_text("```").0)
  steps = ["", "k lj", "l", "\x1b  hjllk", "1lk"]
  expect pictures.size == steps.size

  var player = Player.new(:hamlet, 1)
  player.session.resize((min_columns, min_rows))
  for step, keys in steps {
    if step > 0 {
      expect page.contains("Press {keys.char_list().map(in_words).join(" ")}.")
    }

    expect "{player.press(keys)}\n".contains(pictures[step])
  }

  expect player.app.game.ribbon() == :gold
}
