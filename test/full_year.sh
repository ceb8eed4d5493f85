#!/bin/sh
# Runs the built server with a whole year of hours and 240 offers of the largest size, each with as
# many rivals as it can have. Every customer then takes the first hour that's left for them.
# It also sends the longest text that a request can hold, which mustn't keep the server busy.
exec python3 - "$PROGRAM" <<'END'
import datetime, json, os, socket, subprocess, sys, tempfile, time, urllib.error, urllib.request, uuid

with socket.create_server(("127.0.0.1", 0)) as unused:
    port = unused.getsockname()[1]
site = f"http://127.0.0.1:{port}"
browser = urllib.request.build_opener(urllib.request.ProxyHandler({}), urllib.request.HTTPCookieProcessor())


def call(name, **arguments):
    headers = {"content-type": "application/json", "origin": site, "idempotency-key": str(uuid.uuid4())}
    body = json.dumps(arguments, ensure_ascii=False).encode()
    request = urllib.request.Request(f"{site}/_calls/{name}", body, headers)
    return json.loads(browser.open(request, timeout=30).read() or "null")


def wait_for_server():
    for _ in range(300):
        try:
            return browser.open(f"{site}/healthz")
        except OSError:
            time.sleep(0.1)


def fill_and_book():
    tomorrow = datetime.datetime.now(datetime.timezone.utc) + datetime.timedelta(days=1)
    hours = [f"{tomorrow + datetime.timedelta(hours=n):%Y-%m-%dT%H}:00:00Z" for n in range(364 * 24)]
    call("account/sign_in", email="admin@example.com", password="a-long-password")
    assert call("hours/post", hours=hours) == len(hours)

    days = [hours[start:start + 24] for start in range(0, 240, 24)]
    ids = [call("offers/make", hours=day, customer={"name": "Acme"}) for day in days for _ in day]
    assert len(call("overview/calendar")["offers"]) == 240
    for offer_id, hour in zip(ids, hours):
        call("outcomes/confirm", id=offer_id, hour=hour)
    assert [booked["offer"]["id"] for booked in call("overview/calendar")["calls"]] == ids


def send_long_text():
    text = "\u00e9" * 500_000
    spare_hour = call("overview/calendar")["posted"][-1]
    for export, arguments, status in [
        ("zones/matching", dict(search=text), 200),
        ("offers/make", dict(hours=[spare_hour], customer=dict(name=text)), 400),
        ("offers/make", dict(hours=[spare_hour], customer=dict(name="Acme", note=text)), 400),
        ("offers/make", dict(hours=[spare_hour], customer=dict(name="Acme", zone=text)), 400),
        ("overview/offer", dict(id=text), 404),
        ("outcomes/withdraw", dict(id=text), 404),
    ]:
        began = time.monotonic()
        for _ in range(10):
            assert status_of(export, arguments) == status, export
        assert time.monotonic() - began < 10, f"{export} is slow"


def status_of(export, arguments):
    try:
        call(export, **arguments)
        return 200
    except urllib.error.HTTPError as refusal:
        return refusal.code


with tempfile.TemporaryDirectory() as data:
    settings = dict(PORT=str(port), DATA=data, ADMIN_EMAIL="admin@example.com", ADMIN_PASSWORD="a-long-password")
    with subprocess.Popen([sys.argv[1]], env=os.environ | settings) as server:
        try:
            wait_for_server()
            fill_and_book()
            send_long_text()
        finally:
            server.terminate()
END
