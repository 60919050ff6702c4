import icons { Icon }

// A button with only an icon, whose label is its tooltip.
pub view Tool(icon: icons.Drawing, label: Str, ...button) {
  <button class="ghost icon small" aria-label={label} data-tip={label} ...>
    <Icon name={icon}/>
  </button>
}
