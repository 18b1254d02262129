div { scroll-margin: 1rem }
