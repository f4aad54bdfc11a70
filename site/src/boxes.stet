// Draws the row of boxes, as it stands on the floor.
import icons { Icon }
import ../../share/trial { Call, Layout }
import ./wording { describe_layout }

pub view BoxRow(children: view(), ...div) {<div class="box-row" ...>children()</div>}

pub view Carton(
  number: Int,
  has_scent: Bool = false,
  is_called: Bool = false,
  is_small: Bool = false,
) {
  <span class="carton" class.scented={has_scent} class.called={is_called} class.tiny={is_small}>
    if has_scent and not is_small { <Icon name={icons.flower_2} class="scent"/> }
    {number}
  </span>
}

// A layout, and the box that a dog alerted on, if any.
pub view LayoutPicture(boxes: Int, layout: Layout, call: Call = :clear, is_small: Bool = false) {
  <BoxRow class.compact={is_small} role="img" aria-label={describe_layout(layout)}>
    for number in 1..=boxes {
      <Carton
        number={number}
        has_scent={layout is :scent_in(hide) and hide == number}
        is_called={call is :alert(box) and box == number}
        is_small={is_small}
      />
    }
  </BoxRow>
}
