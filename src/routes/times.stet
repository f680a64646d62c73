// The times that the routes take, and the estimates that they give. RFC 3339 can write no others.

const year_0 = Moment.from_seconds(-62_167_219_200)
const year_10000 = Moment.from_seconds(253_402_300_800)

pub type Time = Moment where year_0 <= it < year_10000, "must be in the years 0000 to 9999 in UTC"

// An estimate that falls after 9999 is left out.
pub fn if_writable(estimate: Moment?) -> Time? { Time.of(try estimate) }
