p { margin: 0 0 12px }
.story { color: #f4e8d2; font: 1.05rem / 1.45 var(--font-heading) }

.lessons { display: grid; grid-template-columns: 1fr 1fr; gap: 10px; margin-bottom: 14px }
figure { display: grid; grid-template-rows: 1fr auto; place-items: center; gap: 8px; margin: 0; padding: 12px; border-radius: 10px; background: radial-gradient(#fffdf6 30%, #eddfc0) }
figure svg { max-width: 100%; height: auto }
figcaption { margin: 0; color: #43301f; font-size: 0.88rem; line-height: 1.35; text-align: center }

ul { margin: 8px 0; padding-left: 20px }

/* It has the focus, so it stays in sight, or a small screen would open scrolled to the end. */
.begin { position: sticky; bottom: 0; width: 100%; margin-top: 14px }

@media (max-width: 640px) {
  p, .story { font-size: 0.9rem }
  figure { padding: 8px }
  figcaption { font-size: 0.8rem }
}
