// Campaigns that earlier versions saved still open, and mean what they did.
import server/scenarios { write_file }
import ../main {
  door_loose, morning, output_of, saved_campaign, with_bad_zero, with_priorities,
  with_two_good_runs,
}
import ../samples { setup_json }

// Gives the campaign a misfit for the morning, as it was saved before there was --spare-others.
fn save_first_version_misfit(part_field: Str) {
  period = `"from":"2027-01-04T08:05:00-05:00","to":"2027-01-04T09:00:00-05:00",`
  misfit = "\{" + period + part_field + `"reason":"door loose","is_withdrawn":false}`
  write_file(
    "campaign.json",
    saved_campaign().replace(`"misfits":[]`, `"misfits":[` + misfit + "]"),
  )
}

test "a misfit that an earlier version saved with a part spares the others" with scenarios {
  with_two_good_runs(() => {
    save_first_version_misfit(`"part":"gear",`)
    status = """
      configuration  requested  done  remaining  waived
      cruise                 0     0          0       0
      takeoff                3     1          2       0
      landing                1     0          1       0
      gear-down              0     0          0       0
      total                  4     1          3       0

      """
      + door_loose
    expect output_of("status") == status

    // This is the same misfit, so the campaign is only saved again.
    _ = output_of("misfit --part gear --spare-others {morning} --reason 'door loose'")
    expect output_of("status") == status
  })
}

test "a misfit that an earlier version saved without a part spares nothing" with scenarios {
  with_two_good_runs(() => {
    save_first_version_misfit("")
    expect output_of("misfit {morning} --reason 'door loose'")
      == "Misfit 1: the model was wrong from 2027-01-04T08:05:00-05:00 to 2027-01-04T09:00:00-05:00, "
        + "for 5 readings (door loose).\nPoints: 0 done, 4 remaining, 0 waived.\n"
  })
}

// A campaign as it was saved before points had priorities. C0 is done, and L4 is waived.
const saved_without_priorities = `{"setup":SETUP,"requests":[`
  + `{"id":"C0","configuration":"cruise","condition":{"speed":40,"alpha":-4,"beta":0}},`
  + `{"id":"C1","configuration":"cruise","condition":{"speed":40,"alpha":0,"beta":0}},`
  + `{"id":"C2","configuration":"cruise","condition":{"speed":40,"alpha":4,"beta":0}},`
  + `{"id":"L4","configuration":"landing","condition":{"speed":40,"alpha":20,"beta":0}}],"log":[`
  + `{"time":"2027-01-04T08:00:00-05:00","shift":"monday","configuration":"cruise",`
  + `"kind":{"zero":{"speed":0,"channels":{"lift":0,"drag":0}}}},`
  + `{"time":"2027-01-04T08:09:00-05:00","shift":"monday","configuration":"cruise",`
  + `"kind":{"point":{"speed":40,"alpha":-4,"beta":0}}},`
  + `{"time":"2027-01-04T08:14:00-05:00","shift":"monday","configuration":"cruise",`
  + `"kind":{"zero":{"speed":0,"channels":{"lift":0,"drag":0}}}}],`
  + `"misfits":[],"waivers":{"L4":"model buffets"}}`

test "a campaign that was saved before there were priorities opens, with 1 for each point"
    with scenarios {
  with_priorities(() => {
    saved = saved_campaign()
    write_file("campaign.json", saved_without_priorities.bytes.replace("SETUP", setup_json))
    expect not output_of("list").contains("priority")
    expect output_of("request points.csv") == """
      Added 9 points.
      Changed the priority of 2 points.
      Points: 1 done, 11 remaining, 1 waived.

      """
    expect saved_campaign() == saved
  })
}

test "a campaign that was saved before there were strikes opens, with none" with scenarios {
  command = each(
    "status",
    "list",
    "plan --minutes 100",
    "strike 2027-01-04T08:11:00-05:00 --reason tape",
    "misfit {morning} --reason loose",
  )

  with_bad_zero(() => {
    saved = saved_campaign()
    output = output_of(command)
    after = saved_campaign()

    expect saved.contains(`,"strikes":[]`)
    older = saved.replace(`,"strikes":[]`, "")
    write_file("campaign.json", older)
    expect output_of(command) == output
    expect saved_campaign() == if after == saved { older } else { after }
  })
}
