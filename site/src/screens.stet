// Which of the page's screens is showing.

pub table Screen | label: Str {
  routes         | "Routes"
  streets        | "Streets"
  sheets         | "Sheets"
}

pub var current = Screen.routes

pub fn show(screen: Screen) { @current = screen }
