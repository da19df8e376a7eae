// The panel that says how the season ends.
import ../logbook
import ../outlook
import ../rules/forecast { Forecast }
import ../rules/trips { year_label }
import ./verdict

// `premise` says what the forecast takes for granted.
pub view ForecastBanner(premise: Str, ahead: Forecast, children: view()) {
  <Banner
    premise={premise}
    headline={verdict.headline(ahead)}
    is_warning={ahead.choke() is not none}
  >
    <p class="advice">{verdict.advice(ahead, outlook.season)}</p>
    if verdict.time_warning(ahead, outlook.time_left, outlook.season) is some(warning) {
      <p class="time-left">{warning}</p>
    }
    <div class="last-line">
      if outlook.time_left is not :over
          and outlook.recent_pace is some(pace)
          and verdict.timing(ahead, pace, logbook.year, logbook.today) is some(timing) {
        <p class="timing">{timing}</p>
      }
      children()
    </div>
  </Banner>
}

pub view ClosedBanner() {
  <Banner
    premise="Looking back"
    headline="{year_label(logbook.year)} is over"
    is_warning={not logbook.settled.is_covered()}
  >
    <p class="advice">{verdict.year_end(logbook.settled, logbook.terms)}</p>
  </Banner>
}

view Banner(premise: Str, headline: Str, is_warning: Bool, children: view()) {
  <div class="banner dark" class.is-warning={is_warning}>
    <p class="premise">{premise}</p>
    <h2>{headline}</h2>
    children()
    <svg viewBox="0 0 300 120" preserveAspectRatio="xMaxYMax meet" aria-hidden="true">
      <path
        class="line"
        d="M0 22 C60 30 110 44 160 48 S260 46 300 38 M70 33 v22 a4 4 0 1 1 -7 3 M150 47 v26 a4 4 0 1 1 -7 3 M235 47 v20 a4 4 0 1 1 -7 3"
      />
      <path
        class="fish"
        d="M140 86 c-10 -10 -30 -12 -48 -2 l-13 -8 3 11 -3 11 13 -8 c18 9 38 6 48 -4z"
      />
      <path
        class="fish bycatch"
        d="M226 80 c-8 -7 -24 -8 -40 -1 l-10 -5 2 8 -2 8 10 -5 c16 5 32 2 40 -5z"
      />
    </svg>
  </div>
}
