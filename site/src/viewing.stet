// What the checker has picked out on the sheet.
import ./engine/response { Query }
import ./sheet/choice { Choice }

pub var choice = Choice {}

pub fn open_case(name: Text?) { @choice.case = name }

pub fn show_peak(query: Query) { @choice.focus = :peak(query) }
