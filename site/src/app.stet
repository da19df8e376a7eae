import calls { CallError }
import ./frame { Frame }
import ./landings/screen { Landings }

view LandingsScreen() at "/" in Frame { <Landings/> }

view NotFound(error: CallError) at else in Frame {
  <h1>{error.message}</h1>
  <p><a href="/">"Back to the landings"</a></p>
}
