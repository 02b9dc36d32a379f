import server/scenarios { anonymous }
import ./account { joined }
import ./main { play }

test "a new project is empty, and a visitor can't read it" with scenarios {
  play(() => {
    expect joined("ann").send(Server.outline.list()).is_empty()
    expect anonymous().send(Server.outline.list()) fails e and e.kind is :signed_out
  })
}
