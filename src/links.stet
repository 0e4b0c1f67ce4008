// The link between one farmer and one number.

pub type Role = owner | household | borrower

pub data Link { id: Text, role: Role, since: Moment }
