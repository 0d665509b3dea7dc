// How the page writes times, lengths and other facts.
import ./rules/invitations { Booking, minutes_a_day }

pub fn length(seconds: Int) -> Text { "{seconds / 60}:{(seconds % 60).zero_pad(2)}" }

pub fn time_of_day(minute: Int) -> Text {
  hour = minute % minutes_a_day / 60
  "{(hour + 11) % 12 + 1}:{(minute % 60).zero_pad(2)} {if hour < 12 { "am" } else { "pm" }}"
}

pub fn when(booking: Booking) -> Text { "{booking.day.label} {time_of_day(booking.start)}" }

expect length(0) == "0:00" and length(185) == "3:05" and length(3600) == "60:00"
expect [0, 5, 720, 975].map(time_of_day) == ["12:00 am", "12:05 am", "12:00 pm", "4:15 pm"]
