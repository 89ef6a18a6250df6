import ../rules/outcome { Stars }

pub view Rating(stars: Stars) {
  <span class="rating" role="img" aria-label="{stars} of 3 stars">
    "{"★".repeat(stars)}{"☆".repeat(3 - stars)}"
  </span>
}
