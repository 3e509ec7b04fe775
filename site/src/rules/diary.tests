test "a diary adds up the days that a box is empty, even those that it no longer lists" {
  var diary = Diary(Container { id: 7, origin: :meilun, status: :empty(:meilun) })
  diary.note(24, :empty(:meilun))
  diary.note(24, :booked(:meilun, :solano, 24))
  diary.note(24, :laden(0, :solano, :solano))
  diary.note(240, :unpacking(:solano, 0))
  diary.note(72, :empty(:solano))
  diary.note(120, :returning(0))
  diary.note(240, :empty(:kaishan))
  expect diary.summary() == "Empty for 17 of 31 days"
  expect diary.entries.map(entry => "{entry.describe()} {whole_days(entry.hours)}") == [
    "On the pier at Meilun 1",
    "Sailing full to Solano 10",
    "Unpacking at Solano 3",
    "Empty at Solano 5",
    "Sailing empty 10",
    "Empty at Kaishan 0",
  ]
}
