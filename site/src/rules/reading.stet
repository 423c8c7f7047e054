// What the page makes of the text in the editor, which may be a typed tune or ABC.
import ../abc/abc { PastTheEnd, Unreadable }
import ../abc/omission
import ../abc/symbols { UnclearEndings }
import ./notation { Mark }

// A tune in ABC isn't planned until it's been converted, so that its notes can be seen and edited.
pub type Reading =
  | tune(marks: List<Mark>)
  | convertible(converted: Text, warning: Text?)
  | refused(reason: Text)

pub fn Reading.of(typed: Str) -> Reading {
  if abc.is_abc(typed) { return reading_of_abc(typed) }
  :tune(notation.parse(typed) catch misprint { return :refused(misprint.message()) })
}

fn reading_of_abc(typed: Str) -> Reading {
  conversion = abc.read(typed) catch refusal {
    return :refused(match refusal {
      Unreadable(place) => place.message()
      PastTheEnd(line) => line.message()
      UnclearEndings(endings) => endings.message()
    })
  }

  :convertible(notation.print(conversion.marks), omission.warning(conversion.omissions))
}
