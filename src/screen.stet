// All that a command prints goes through here, so that withheld names are masked in one place.
import io
import printf
import ./masks { Maskable }
import ./names { Name, Names }

pub fn print(lines: [Text], withheld: [Name]) {
  claim before Console.print(line) { not Names.of(withheld).appear_in(line) }

  names = Names.of(withheld)
  for line in lines { Console.print(safe_to_show(line, names)) }
}

pub fn print_errors(lines: [Text], withheld: [Name]) {
  claim before io.print_error(line) { not Names.of(withheld).appear_in(line) }

  names = Names.of(withheld)
  for line in lines { io.print_error(safe_to_show("artkeep: {line}", names)) }
}

// Making an invisible character visible splits a word, which can disguise a name or bring one out.
pub fn safe_to_show(line: Str, names: any Maskable) -> Text {
  claim before printf.replace_control_chars(text) { not names.appear_in(text) }

  names.mask(printf.replace_control_chars(names.mask(line)))
}

// Why a command stopped, in words for its user.
pub data Refusal { lines: List<Text> }

pub fn refusal(line: Str) -> Refusal { Refusal { lines: [line] } }

// An Error's own text escapes its path, which could disguise a name so that it isn't masked.
pub fn describe(error: io.Error) -> Text { "{error.path}: {error.reason}" }
