// Offices and times for the other tests to start from.
import zone { Zone }
import ./clock { WallClock }
import ./office { Office }

pub const two_pm = Moment.from_ms(1_799_330_400_000)

pub fn afternoon() -> WallClock { WallClock.new(Zone.new_utc(), two_pm) }

pub const three_students: List<Str> = ["Ann: heaps", "Bo: tries", "Cy: git"]

// Each entry is a five-minute question, such as "Ann: heaps". Entries with one name belong to one
// student.
pub fn office_of(entries: [Str], limit: Size = 3) -> Office {
  var office = Office.new(limit)
  for entry in entries {
    (name, some(text)) = entry.cut_text(": ") else panic("an entry is `name: question`")
    student = office.students.find_where(known => known.name == name) else office.arrive(name, none)
    _ = office.ask(student, text, 5)
  }

  office
}
