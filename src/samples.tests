// Offices for the other tests to start from.
import ./office { Office }

// Each entry is a question, such as "Ann: heaps". Entries with one name belong to one student.
pub fn office_of(entries: [Str]) -> Office {
  var office = Office.new()
  for entry in entries {
    (name, some(text)) = entry.cut_text(": ") else panic("an entry is `name: question`")
    student = office.students.find_where(known => known.name == name) else office.arrive(name)
    _ = office.ask(student, text)
  }

  office
}
