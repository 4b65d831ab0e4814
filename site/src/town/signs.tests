expect clock_text(0) == "12:00 AM" and clock_text(12 * 3600 + 359) == "12:05 PM"

test "hours read as they do on a sign" {
  expect Hours { from: 480, until: 570 }.label() == "8–9:30 AM"
  expect Hours { from: 660, until: 780 }.label() == "11 AM–1 PM"
  expect Hours { from: 480, until: 1440 }.label() == "8 AM–12 AM"

  sign = Sign { days: [:monday, :thursday], hours: Hours { from: 780, until: 900 } }
  expect sign.label() == "Mon, Thu 1–3 PM"
}
