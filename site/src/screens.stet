// Which of the page's screens is showing.

pub table Screen | label: Str {
  routes         | "Routes"
  streets        | "Streets"
  curbs          | "Curbs"
  sheets         | "Sheets"
}

pub var current = Screen.routes

pub fn show(screen: Screen) { @current = screen }
