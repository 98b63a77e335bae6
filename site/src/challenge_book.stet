// The challenges, by number. Each line of the list is a limit and a tray. Saves and links go by the
// number, so a line has to stay as it is.
import ./challenge { Challenge }
import ./pantry

pub const last_number = 200

pub type Number = Int where 1 <= it <= last_number

pub fn read_number(text: Str) -> Number? { Number.of(try text.parse_digits(10)) }

expect read_number("1") == 1 and read_number("200") == 200
expect read_number(each("", "0", "201", "-1", "+1", "1.5", "1e2", "mud", "9".repeat(30))) is none

const source: Str = embed "words/challenges.txt"

// This searches for the par, so it's only for the challenge that's being opened.
pub fn numbered(number: Number) -> Challenge {
  read_line(source.lines()[number - 1]) else panic("a challenge is miswritten")
}

fn read_line(line: Str) -> Challenge? {
  (limit, tray) = line.cut(' ')
  Challenge(pantry.words_in(try tray), try Size.of(try limit.to_int()))
}
