// Why two trains never share a code: the cars' numbers can be read back from it.
part of timetable

proof fn numbers_read_back(cars: [Int]) {
  require cars.size > 0 and every car in cars { 1 <= car <= max_cars }

  spec words = cars.map(car => "{car}").join("-").parts('-')
  claim words.size == cars.size
  claim every place in 0..cars.size { parsed_int(words[place]) == cars[place] }

  parts_join("{cars[0]}", '-', cars[1..].map(car => "{car}").join("-"))
  if cars.size > 1 { numbers_read_back(cars[1..]) }
}
