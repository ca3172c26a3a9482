// What a count that's on offer has, in a correction and in a grading alike.
import icons { Icon }
import ../../share/counts { Total }
import ../../share/scaling { Scaling }

// The figures may change meanwhile, and what was picked may then not be on offer.
pub fn chosen_of(offered: Scaling, picked: Total?) -> Total {
  if picked is some(total) and offered.offers(total) { total } else { offered.suggested() }
}

// A click on the one that's already selected isn't a change, but it's still a choice.
pub view CountRadio(total: Total, chosen: Total?, on.choose: Total, ...input) {
  <input type="radio" checked={chosen == total} on.click={on.choose(total)} .../>
}

// A tick or a cross, and the size that `total` should come out at. `remark` follows the size.
pub view Outcome(scaling: Scaling, total: Total, remark: Str = "") {
  is_fine = scaling.would_pass(total)

  <span class="outcome" class.success={is_fine} class.danger={not is_fine}>
    <Icon name={if is_fine { icons.check } else { icons.x }}/>
    "{scaling.expected(total)} cm{remark}"
    if not is_fine { <span class="sr-only">" (outside tolerance)"</span> }
  </span>
}
