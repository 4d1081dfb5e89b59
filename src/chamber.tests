import ./trial { Trial }

test "what can't have happened is a mistake in the record" {
  var sitting = Trial()
  expect sitting.reject(`Zed moves main "Go.", seconded by Ben`) == "Zed isn't present"
  expect sitting.reject(`Ada moves main "Go.", seconded by Zed`) == "Zed isn't present"
  expect sitting.reject("Zed leaves") == "Zed isn't present"
  expect sitting.reject("Ada arrives") == "Ada is already present"
  expect sitting.reject("Ada speaks") == "there's no question to speak on"
  expect sitting.reject("Hal arrives\nIvy arrives\nJo arrives").contains("no seat for Jo")
  expect sitting.reject("sitting 2027-01-10, present Ada") == "the last sitting hasn't closed"
  expect sitting.reject("sitting closes\nAda leaves") == "no sitting is open"
  expect sitting.reject("sitting 2027-01-08, present Ada").contains("dated before")
  expect sitting.reject("sitting 2027-01-09, present Ada, Ada") == "Ada is already present"
}
