// Sends the forms, sends or withdraws the plan, and reads the plan again whenever it changes.
const problem = document.getElementById("problem");
const progress = document.getElementById("progress");
const refusal = document.getElementById("refusal");

async function signInOrOut(form) {
  try {
    const body = new URLSearchParams(new FormData(form));
    const reply = await fetch(form.action, { method: "POST", body });
    if (reply.ok) location.reload();
    else problem.textContent = (await reply.json()).message;
  } catch {
    problem.textContent = "The server can't be reached.";
  }
}

// The server may hold a password back for a minute, to slow down guessing.
const passwordMilliseconds = 90000;

// A second press would be refused, since the first ends its session, and so would hide a success.
let isChanging = false;

async function changePassword(form) {
  if (isChanging) return;
  progress.textContent = problem.textContent = "";
  const body = new URLSearchParams(new FormData(form));
  if (body.get("new_password") !== body.get("new_password_again")) {
    problem.textContent = "The two new passwords differ, so nothing was changed.";
    return;
  }

  body.delete("new_password_again");
  isChanging = true;
  progress.textContent = "Sending…";
  try {
    const signal = AbortSignal.timeout(passwordMilliseconds);
    const reply = await fetch(form.action, { method: "PUT", body, signal });
    if (reply.status >= 500) throw new Error(`status ${reply.status}`);
    if (reply.ok) {
      form.reset();
      progress.textContent = "The password has been changed. Everyone else is signed out.";
    } else {
      problem.textContent = `The password wasn't changed: ${(await reply.json()).message}.`;
    }
  } catch {
    problem.textContent =
      "The server didn't confirm the change, but may have made it. Reload this page. " +
      "If you're asked to sign in, try the new password.";
  }

  if (problem.textContent) progress.textContent = "";
  isChanging = false;
}

for (const form of document.forms) {
  form.addEventListener("submit", (event) => {
    event.preventDefault();
    if (form.id === "change-password") changePassword(form);
    else signInOrOut(form);
  });
}

const retryMilliseconds = 3000;

// A dead connection reports no error, and neither does a request that's waiting for a free one. So
// every request has a deadline, and a quiet stream is replaced: a script can't see its pings.
const replyMilliseconds = 30000;
const quietMilliseconds = 60000;

const notLive = "This page has lost touch with the server, and may be out of date. Trying again…";

async function showLatestPlan() {
  const signal = AbortSignal.timeout(replyMilliseconds);
  const reply = await fetch(location.pathname, { cache: "no-store", signal });
  if (reply.status === 401) return location.reload(); // This shows the sign-in form.
  if (!reply.ok) throw new Error(`status ${reply.status}`);
  const page = new DOMParser().parseFromString(await reply.text(), "text/html");
  const [shown, latest] = [document.querySelector("main"), page.querySelector("main")];

  // Replacing a plan with itself would only lose the dispatcher's focus and selection.
  if (shown.outerHTML !== latest.outerHTML) shown.replaceWith(latest);
}

// Reads go one after another, so that a slow reply can't replace a newer one.
let isReading = false;
let hasNews = false;

let events;
let isListening = false;

// There's one timer, so retries can't pile up in an outage.
let timer;

function schedule(step, milliseconds) {
  clearTimeout(timer);
  timer = setTimeout(step, milliseconds);
}

async function refresh() {
  hasNews = true;
  if (isReading) return;
  isReading = true;
  while (hasNews) {
    hasNews = false;
    try {
      await showLatestPlan();
      if (isListening) problem.textContent = "";
    } catch {
      startOver();
    }
  }
  isReading = false;
}

function stopWatching() {
  events?.close();
  isListening = false;
  clearTimeout(timer);
}

// A browser doesn't connect again after a refusal, so this does it in every case.
function startOver() {
  stopWatching();
  problem.textContent = notLive;
  schedule(() => {
    refresh();
    watch();
  }, retryMilliseconds);
}

// A browser's tabs share six connections to the server, so a hidden one gives its own up. It misses
// nothing, since each stream begins with an event.
function watch() {
  stopWatching();
  if (document.hidden) return;

  events = new EventSource(`${location.pathname}/events`);
  schedule(startOver, replyMilliseconds);
  events.addEventListener("error", startOver);
  events.addEventListener("changed", () => {
    isListening = true;
    schedule(watch, quietMilliseconds);
    refresh();
  });
}

let isSending = false;

// `what` is "send" or "withdraw". The refreshed plan shows whether it worked.
async function changeSending(what, request) {
  isSending = true;
  refusal.textContent = "";
  try {
    const signal = AbortSignal.timeout(replyMilliseconds);
    const reply = await fetch(`${location.pathname}/send`, { ...request, signal });
    if (reply.status >= 500) throw new Error(`status ${reply.status}`);
    if (!reply.ok) {
      refusal.textContent = `Your request to ${what} was refused. ${(await reply.json()).message}`;
    }
  } catch {
    refusal.textContent =
      `The server didn't confirm your request to ${what}, but may have carried it out.`;
  }

  isSending = false;
  refresh();
}

const withdrawalQuestion =
  "Withdraw this plan? The day will be planned afresh, so any job may move, " +
  "and the changes will no longer be listed.";

// The buttons are replaced along with the plan, so the version is that of the plan in view.
function press({ target }) {
  if (isSending) return;
  if (target.id === "send") {
    const body = JSON.stringify({ version: target.dataset.version });
    changeSending("send", { method: "POST", headers: { "content-type": "application/json" }, body });
  } else if (target.id === "withdraw" && confirm(withdrawalQuestion)) {
    changeSending("withdraw", { method: "DELETE" });
  }
}

// Only a plan's page has a main element.
if (document.querySelector("main")) {
  document.addEventListener("click", press);
  document.addEventListener("visibilitychange", watch);
  watch();
}
