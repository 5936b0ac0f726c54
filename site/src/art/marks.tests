// Helpers that pick out marks, for known_marks.tests and true_marks.tests.

pub fn arrows_in(marks: [Mark]) -> List<Pose> {
  marks.filter_map(mark => if mark is :arrow(pose) { pose } else { none })
}

pub fn crosses_in(marks: [Mark]) -> List<Point> {
  marks.filter_map(mark => if mark is :cross(at) { at } else { none })
}

pub fn has_arrow_on(marks: [Mark], car: Pose) -> Bool {
  arrows_in(marks).any(arrow => (arrow.at - car.at).length() < 2.0 and arrow.forward == car.forward)
}
