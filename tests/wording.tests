// Puts a report's obstacles into the page's words, for tests to compare.

import /src/report { Report }

pub fn obstacles(report: Report) -> List<Text> {
  report.obstacles.map(obstacle => "{obstacle.requirement}: {obstacle.gap}")
}
