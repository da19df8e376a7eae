// Which way of fishing the forecast screen is showing.
import ../outlook
import ../rules/forecast { Forecast }
import ../rules/grounds { Ground }

// A ground is known by its key.
pub type Scenario = usual | ground(Text)

var chosen = Scenario.usual

live ground: Ground? = outlook.known_grounds.first_where(it => @chosen == :ground(it.key))

// A ground goes when its last trip does.
pub live shown: Scenario = if @chosen is :ground(_) and @ground is none { :usual } else { @chosen }

pub live ahead: Forecast? = match @ground {
  some(only) => outlook.season.until_cod_is_gone(only.mix)
  none => outlook.as_usual
}

pub live premise: Text = match @ground {
  some(only) => "If you fish only at {only.name}"
  none => "If you fish as you have been"
}

pub fn show(scenario: Scenario) { @chosen = scenario }
