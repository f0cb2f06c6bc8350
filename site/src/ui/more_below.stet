// Shows that a box scrolls, since a phone draws no scroll bar.
import icons { Icon }

// This goes last in the box. The words stick to its foot, until the end comes up and covers them.
pub view MoreBelow() {
  <div class="more-below" aria-hidden="true">"More below"<Icon name={icons.chevron_down}/></div>
  <div class="no-more"></div>
}
