// Helpers for the tests of the office's parts, which are in src/office.
import ./samples { office_of }

fn statuses(office: Office) -> List<Status> { office.questions.map(question => question.status) }

fn four_students(limit: Size) -> Office {
  office_of(["Ann: heaps", "Bo: tries", "Cy: heaps", "Di: heaps"], limit)
}
