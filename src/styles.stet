// How the chain and each state look, in both the summary and the list of tasks.
import extra/tui { Style }
import ./states { State }

pub const chain_mark = "◆"
pub const chain_style = Style { color: :magenta, bold: true }

pub table state_style(state: State) -> Style {
  :waiting => Style {}
  :running => Style { color: :cyan }
  :done    => Style { color: :green }
  :failed  => Style { color: :red, bold: true }
  :blocked => Style { color: :yellow }
}
