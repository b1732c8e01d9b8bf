export const header = 'time,ms,version,region,customer,endpoint'

// Fourteen requests a second from 14:00. From 14:59, half of the big customer's are slow.
export const largest = () => [header, ...Array.from({ length: 100_000 }, (_, i) => [
  new Date(Date.UTC(2027, 0, 8, 14, 0, Math.floor(i / 14))).toISOString(),
  i >= 50_000 && i % 100 === 0 ? 3000 : 100,
  `v${i % 7}`,
  `r${i % 11}`,
  i % 50 === 0 ? 'big' : `c${i % 4999}`,
  `/e${i % 301}`,
])].join('\n')
