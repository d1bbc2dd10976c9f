// The seminar meets in Argentina, so its days begin and end there, wherever the server is.
import time { Date }
import tzdata

pub fn today(now: Moment) -> Date {
  zone = tzdata.load("America/Argentina/Buenos_Aires") else panic("tzdata has Buenos Aires")
  zone.to_local(now).date
}

test "a day ends at midnight in Buenos Aires, three hours after it does in UTC" {
  expect "{today(time.parse("2027-03-02T02:59:59Z") else never)}" == "2027-03-01"
  expect "{today(time.parse("2027-03-02T03:00:00Z") else never)}" == "2027-03-02"
}
