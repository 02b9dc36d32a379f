import server/scenarios
import ./account { joined }
import ./helpers/edits { add_folder, add_task, editor }
import ./helpers/reports { set_choice }
import ./main { play }

test "a member makes a choice for themselves alone, and takes it back" with scenarios {
  play(() => {
    (ann, bo) = (editor("ann"), joined("bo"))
    design = add_folder(ann, "Design")
    set_choice(bo, design, :ignore)
    expect bo.send(Server.watching.mine()).get(design) is some(:ignore)
    expect ann.send(Server.watching.mine()).size == 0
    set_choice(bo, design, none)
    expect bo.send(Server.watching.mine()).size == 0
  })
}

test "only a folder can be watched" with scenarios {
  play(() => {
    ann = editor("ann")
    expect set_choice(ann, add_task(ann, "Logo"), :watch) fails e and e.kind is :not_found
  })
}
