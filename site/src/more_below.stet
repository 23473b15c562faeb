import icons { Icon }

// Goes last in a sheet, and says so while there's more of it to scroll to. The note sticks to the
// sheet's lower edge, and is covered once the sheet's end comes into sight, so nothing is measured.
pub view MoreBelow(end_id: Literal) {
  <div
    class="more-below"
    role="presentation"
    aria-hidden="true"
    on.click={Window.scroll_into_view(end_id)}
  >
    <Icon name={icons.chevrons_down}/>"More below"
  </div>
  <div id={end_id} class="sheet-end"></div>
}
