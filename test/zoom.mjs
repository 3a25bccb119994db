#!/usr/bin/env node
// Plays a round while zooming in and out. A page test can't, since its zoom ends with each pinch.
import assert from "node:assert/strict";
import { exact_map, main_button, with_phone } from "./support/phone.mjs";

await with_phone("/?plain=42", async (phone) => {
  async function drag(from, to) {
    await phone.stroke([await phone.point_on_map(from), await phone.point_on_map(to)]);
  }

  async function zoom_in(point) {
    await phone.pinch(point, 70, 260);
    assert.ok(await phone.zoom() > 2, `spreading two fingers at ${point} zooms in`);
  }

  async function zoom_out(point) {
    await phone.pinch(point, 340, 30);
    assert.equal(await phone.zoom(), 1, `a pinch at ${point} brings back the whole page`);
  }

  await phone.tap(await phone.point_in(main_button));
  await phone.wait_for("[role=timer]");
  await zoom_in([195, 195]);
  await phone.wait_for(".tray");
  await zoom_out([195, 422]);
  assert.equal(await phone.text(main_button), "5 still to place");
  for (const place of exact_map) await phone.tap(await phone.point_on_map(place));

  // At any zoom, one finger drags the dead tree where it's taken, and doesn't scroll the page.
  const aside = [0, -100];
  await drag(exact_map[4], aside);
  await zoom_in([195, 195]);
  await drag(aside, exact_map[4]);
  await zoom_out([195, 422]);

  // Whatever fills the screen, the player can get back from it.
  const parts = ["#stage", ".masthead", "[role=status]", ".tile:nth-child(3)", ".turns", ".onward"];
  for (const part of parts) {
    const point = await phone.point_in(part);
    await zoom_in(point);
    await zoom_out(point);
  }

  await phone.tap(await phone.point_in(main_button));
  await phone.wait_for(".marks");
  assert.equal(await phone.text(".marks"), "100");
  assert.equal(await phone.text(".figure"), "0 m out");
});
