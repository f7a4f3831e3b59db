// The race's clock, as the page writes it.
pub fn reading(seconds: Int) -> Text { "{seconds / 60}:{(seconds % 60).zero_pad(2)}" }

expect [180, 65, 0].map(reading) == ["3:00", "1:05", "0:00"]
