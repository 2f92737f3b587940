// How the page puts times and events into words.

const polls_close = 20 * 60

pub fn time_of_day(minutes: Int) -> Text {
  hour = minutes / 60 % 24
  "{(hour + 11) % 12 + 1}:{(minutes % 60).zero_pad(2)} {if hour < 12 { "am" } else { "pm" }}"
}

pub fn clock_time(minute: Int) -> Text { time_of_day(polls_close + minute) }

expect [0, 239, 240, 960].map(clock_time) == ["8:00 pm", "11:59 pm", "12:00 am", "12:00 pm"]
