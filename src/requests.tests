import server/scenarios { kill, start }
import ./factory { Factory, request }
import ./main { play }
import ./people { invited }

with scenarios

test "a size needs an exception once it's a micrometer outside its drawing" {
  play(() => {
    plant = Factory()
    expect plant.ask(plant.arm_id, each(299.7, 300, 300.2)) fails e
      and e.message == "That size is within the drawing, so it needs no exception."
    expect plant.ask(plant.arm_id, 300.201) == 1 and plant.ask(plant.arm_id, 299.699) == 2
    expect plant.ask("gone", 1) fails e and e.kind is :not_found
  })
}

test "a batch isn't requested twice at one size, unless the first request was withdrawn" {
  play(() => {
    plant = Factory()
    first = plant.ask(plant.arm_id, 300.5)
    again = Server.requests.add(Request { ..request(plant.arm_id, 300.5), batch: " lot-7" })
    expect plant.pat.send(again) fails e
      and e.message == "EX-1 is already for this batch at this size."
    plant.pat.send(Server.requests.withdraw(first))
    expect plant.pat.send(again) == 2
  })
}

test "only production staff can ask" {
  play(() => {
    plant = Factory()
    (other, _) = invited("bo", each(:engineer, :reviewer, :admin))
    expect other.send(Server.requests.add(request(plant.arm_id, 300.5))) fails e
      and e.message == "Only production staff can request an exception."
  })
}

test "only the person who asked can withdraw a request, and only once" {
  play(() => {
    plant = Factory()
    withdrawing = Server.requests.withdraw(plant.ask(plant.arm_id, 300.5))
    (other, _) = invited("bo", each(:production, :engineer, :reviewer, :admin))
    expect other.send(withdrawing) fails e and e.kind is :forbidden
    plant.pat.send(withdrawing)
    expect plant.pat.send(withdrawing) fails e and e.message == "EX-1 has already been withdrawn."
  })
}

test "a request is saved once, even if it's sent again after the server is killed" {
  play(() => {
    plant = Factory()
    same_call = plant.pat.with_header("idempotency-key", "first")
    asking = Server.requests.add(request(plant.arm_id, 300.5))
    expect same_call.send(asking) == 1
    kill()
    start([])
    expect same_call.send(asking) == 1
    expect plant.ask(plant.arm_id, 300.6) == 2
  })
}
