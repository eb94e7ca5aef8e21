// The same page with other words on it, which are `shift` further along in `choices`.
pub fn reworded<Words: Copy + Equal>(
  page: Page<Words>,
  choices: [Words],
  shift: Int,
) -> Page<Words> {
  at = choices.find(page.words) else panic("every word is a choice")
  Page { ..page, words: choices[(at + shift) % choices.size] }
}
