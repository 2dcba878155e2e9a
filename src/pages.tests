fn need_of(first_page: PageNumber, last_page: PageNumber, formats: Formats) -> Need {
  Need { first_page, last_page, formats, class_at: Moment.epoch() }
}

test "a request is filled only by passed pages, in formats that it accepts" {
  pages = [
    Progress { braille: :passed },
    Progress { braille: :proofreading, audio: :passed },
    Progress { text: :queued },
  ]

  expect is_filled(need_of(1, 1, [:braille]), pages)
  expect not is_filled(need_of(1, 1, [:audio, :text]), pages)
  expect not is_filled(need_of(1, 2, [:braille]), pages)
  expect is_filled(need_of(1, 2, [:braille, :audio]), pages)
  expect not is_filled(need_of(1, 3, [:braille, :audio, :text]), pages)
}
