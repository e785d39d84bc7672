// A case is a show and a number together. It's all that a link carries.
import json { Json }
import ./bill { Bill }

pub const last_case_number = 99_999

pub data Case { bill: Bill, number: Int }

pub Case is Json { number as "case_number" }

pub fn Case.new(bill: Bill, number: Int) -> Case { Case { bill, number } }
