"""What the scripts share: starting the built server, and calling it as the page would."""
import http.cookiejar, json, os, subprocess, time, urllib.error, urllib.request

URL = os.environ["URL"].rstrip("/")
PASSWORD = "a-long-password"


def new_browser():
    cookies = urllib.request.HTTPCookieProcessor(http.cookiejar.CookieJar())
    return urllib.request.build_opener(urllib.request.ProxyHandler({}), cookies)


def start():
    settings = {"DATA": "data", "SMTP": "log", "ADMIN_EMAIL": "master@example.com", "ADMIN_PASSWORD": PASSWORD}
    server = subprocess.Popen([os.environ["PROGRAM"]], env=os.environ | settings, stderr=subprocess.DEVNULL)
    for _ in range(300):
        try:
            new_browser().open(f"{URL}/healthz")
            return server
        except OSError:
            time.sleep(0.1)
    server.kill()
    raise SystemExit("the server didn't start")


def signed_in(name):
    """Returns a function that calls an export as this person."""
    browser = new_browser()

    def call(path, **arguments):
        headers = {"content-type": "application/json", "origin": URL}
        request = urllib.request.Request(f"{URL}/_calls/{path}", json.dumps(arguments).encode(), headers)
        return json.load(browser.open(request))

    call("account/sign_in", email=f"{name}@example.com", password=PASSWORD)
    return call


def refusal(attempt):
    """Returns the message with which the server refuses a call."""
    try:
        attempt()
    except urllib.error.HTTPError as error:
        return json.load(error)["message"]
    raise SystemExit("a call that should be refused was accepted")
