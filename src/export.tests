test "each trial is exported under its own labels, in the order of the lab's file" {
  var file = "participant,trial,condition,event,time_ms\n", expected = List<Text>()
  for number in 1..=6 {
    label = "\"Lee, {number}\",00{number},c{number}"
    file.add("{label},beat,0\n{label},beat,5e2\n{label},tap,50{number}.00000012\n")
    expected.push("{label},2,1,5e2,50{number}.00000012,{number}.000,program")
  }

  study = Study.read(file)
  expect tables(study, Review.new(study.recordings, [])).errors.lines()[1..].join("\n")
    == expected.join("\n")
}
