// Outlines as SVG paths. An animal that's seen from above faces the top of the picture.

const body = "M0-14Q1.9-12 1.5-9L1.5-6.5C4.2-5 3.3 0 3.7 5Q3.7 9.5 0 9.7Q-3.7 9.5-3.7 5C-3.3 0-4.2-5-1.5-6.5L-1.5-9Q-1.9-12 0-14Z"
const right_antler = "M1-9.5L3-8.5L3.7-11L3.8-8.2L5-7.9L6-10.5L5.7-7.8L7.8-8.8Q6-6 1-8.6Z"
const left_antler = "M-1-8.6Q-6-6-7.8-8.8L-5.7-7.8L-6-10.5L-5-7.9L-3.8-8.2L-3.7-11L-3-8.5L-1-9.5Z"

pub const reindeer: Text = "{body}{right_antler}{left_antler}"
pub const calf = "M0-5.5C2-5.5 3.6 5 0 5C-3.6 5-2-5.5 0-5.5Z"
