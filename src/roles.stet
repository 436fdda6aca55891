// Members' roles. A higher one includes the lower ones.

pub const student = 0
pub const librarian = 1
pub const head_librarian = 2
