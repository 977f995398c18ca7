// The five invented families. Each has a gate, at so many degrees clockwise from the top of the
// picture, and takes its animals out between two times, in minutes after dawn.

pub table Family | title: Str | grown: Size | calves: Size | gate_degrees: Int | opens: Int
    | closes: Int {
  cloudberry | "Cloudberry" | 84 | 15 | 36  | 24  | 250
  lingon     | "Lingon"     | 72 | 12 | 108 | 44  | 272
  heather    | "Heather"    | 66 | 11 | 180 | 64  | 294
  tarn       | "Tarn"       | 90 | 14 | 252 | 84  | 316
  juniper    | "Juniper"    | 78 | 8  | 324 | 104 | 338
}

pub fn Family.head_count(self) -> Int { @grown + @calves }
