import ./fixtures { after_easy_crimp }

const start = Moment.epoch()
const later = start + 10m

test "her first session ends as any other does, and she never has another" {
  new = Climber { skills: Skills(500) }
  first = after_easy_crimp(after_easy_crimp(new, "arete", :fell, start), "roof", :fell, later)
  expect new.session_at(later).is_first and first.session_at(later + 3h - 1s).is_first
  expect not first.session_at(later + 3h).is_first

  second = after_easy_crimp(first, "roof", :fell, later + 3h)
  expect not second.session_at(each(start, later + 3h, later + 24h)).is_first
}

test "a record that was saved before sessions were marked as first is past its first" {
  saved = Climber {
    skills: Skills(500),
    last_attempt_at: start,
    last_session: Session { attempts: 1 },
  }

  expect not saved.session_at(later).is_first
}
