// A scene runs the real server on a simulated network, disk and clock. These are about starting it
// and signing in. scenes/ has a file for each other subject, and scenes/helpers/ what they share.
import json
import server/scenarios {
  anonymous, as_user, checkpoint, count_writes_containing, run_command, start,
}
import ./scenes/helpers/clients { join_with, log_in, restart, sign_up }

pub fn with_server(scenario: fn()) { scenarios.run(main, scenario) }

const join_code = "lantern-slides-1955"

test "while a code is set, nobody joins without it" with scenarios {
  scenarios.run(main, settings: ["JOIN_CODE={join_code}"], () => {
    since = checkpoint()
    joined = join_with("rita", join_code)
    expect as_user("rita").with_login(joined).get("/families").status() == 200
    expect not joined.contains(join_code)

    refusal = join_with("zed", none)
    expect refusal.status() == 403
    for name in ["rita", "zed"] {
      for code in [none, some("lantern-slides-1956"), "", "lantern", "{join_code} ", "\u{0}"] {
        reply = join_with(name, code)
        expect reply.status() == 403 and reply.body == refusal.body
      }

      for code in ["null", "1955", "true", "[{json.quote(join_code)}]"] {
        body = "\{\"name\":\"{name}\",\"password\":\"{name} password\",\"code\":{code}}"
        expect anonymous().post("/join", body).body == refusal.body
      }
    }

    expect anonymous().post("/join", "\{").body == refusal.body
    expect anonymous().post("/login", "name=zed&password=zed+password", :form).status() == 401
    expect join_with("rita", join_code).status() == 409
    form = "name=ann&password=ann+password&code={join_code}"
    expect anonymous().post("/join", form, :form).status() == 200

    start(["JOIN_CODE=glass-negatives-1902"])
    expect log_in("rita").get("/families").status() == 200
    expect join_with("zed", join_code).status() == 403
    expect since.places_reached("lantern-slides") == [] and not refusal.contains("lantern")
    expect count_writes_containing(join_code) == 0
  })
}

test "without the setting, a code is ignored" with scenarios {
  with_server(() => {
    expect join_with("rita", each<Str?>(none, "anything", "\u{0}")).status() == 200
  })
}

test "a code of under 16 characters stops the service from starting" with scenarios {
  scenarios.run(main, autostart: false, () => {
    code = each("", "short", "lantern-slides-", "ééééééééééééééé")
    ended = run_command("JOIN_CODE={code}")
    expect ended.exit_code == 2 and ended.stderr.contains("JOIN_CODE")
    expect code.is_empty() or not ended.stderr.contains(code)

    start(["JOIN_CODE=lantern-slides-1"])
    expect join_with("rita", "lantern-slides-1").status() == 200
  })
}

test "anyone can ask whether the service is up" with scenarios {
  with_server(() => {
    for _ in 0..2 {
      reply = anonymous().get("/healthz")
      expect reply.status() == 200 and reply.body == "ok"
      restart()
    }
  })
}

test "logging out ends that token, and no other" with scenarios {
  with_server(() => {
    (first, second) = (sign_up("ann"), log_in("ann"))
    expect second.post("/logout", "").status() == 204
    for _ in 0..2 {
      expect second.get("/families").status() == 401 and first.get("/families").status() == 200
      restart()
    }
  })
}
