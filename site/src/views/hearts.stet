pub view Hearts(count: Int) {
  <span class="hearts" role="img" aria-label="{count} of 3 hearts">
    for heart in 1..=3 {
      <svg viewBox="0 0 20 18" aria-hidden="true" class.earned={heart <= count}>
        <path d="M10 17C-7 6 4-4 10 4c6-8 17 2 0 13z"/>
      </svg>
    }
  </span>
}
