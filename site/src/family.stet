// The five invented families. Each has a gate, at so many degrees clockwise from the top of the
// picture, and takes its animals out between two times, in minutes after dawn.

pub table Family | title: Str   | gate_degrees: Int | opens: Int | closes: Int {
  cloudberry     | "Cloudberry" | 36                | 24         | 250
  lingon         | "Lingon"     | 108               | 44         | 272
  heather        | "Heather"    | 180               | 64         | 294
  tarn           | "Tarn"       | 252               | 84         | 316
  juniper        | "Juniper"    | 324               | 104        | 338
}
