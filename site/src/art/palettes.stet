// The colors of each world's sky and land.
import ../rules/worlds { World }
import ./color { Color }

pub data Palette {
  zenith: Color,
  sky: Color,
  horizon: Color,
  hills: Color,
  ground: Color,
  beds: Color,
  paths: Color,
}

pub fn palette_of(world: World) -> Palette {
  [zenith, sky, horizon, hills, ground, beds, paths] = colors_of(world)
  Palette { zenith, sky, horizon, hills, ground, beds, paths }
}

// The colors are in the order of Palette's fields.
table colors_of(world: World) -> [Color; 7] {
  :home       => [0x3f8fdc, 0x86c5f0, 0xe4f3ec, 0x5f9f86, 0x6aab4a, 0x4f9140, 0xe8d8ae]
  :paper      => [0xf1e7cf, 0xf6eedb, 0xfaf4e4, 0xd5c8ab, 0xf3ead3, 0xdfd3b6, 0xc9bb9b]
  :jungle     => [0x0f4a3a, 0x3f8f5a, 0xc4e08a, 0x1f6146, 0x1b5230, 0x123d26, 0x4d7638]
  :dunes      => [0x1f9fb5, 0x8fd8cc, 0xffedb8, 0xd98a45, 0xedb562, 0xdc9e4e, 0xf7d692]
  :snow       => [0x66799f, 0xa9b9d6, 0xf0ecf2, 0x9fb2d3, 0xf2f6fc, 0xdbe5f5, 0xc5d5ee]
  :autumn     => [0xd9803f, 0xf5b862, 0xffe9b0, 0xa5562f, 0xb5722c, 0x97451f, 0xe3b878]
  :flood      => [0x1f3448, 0x4a6b80, 0xb3cbcc, 0x36596a, 0x25657e, 0x235e76, 0x397b8e]
  :blossom    => [0xb99ae0, 0xf7bfd8, 0xfff0e6, 0xc08fb8, 0x9ccb7a, 0xf3bcd0, 0xfbe9df]
  :lanterns   => [0x0b1038, 0x27286b, 0x9a5680, 0x1b1c4a, 0x18284a, 0x121d3a, 0x5d4c68]
  :sunflowers => [0x1552c4, 0x3d8df0, 0xd9f0ff, 0x7ba53a, 0xd9b52a, 0x86972a, 0xf6e7a6]
  :toadstools => [0x14072b, 0x3c1566, 0x2fa39c, 0x1f1450, 0x1c1442, 0x17365a, 0x3e3a86]
  :crystal    => [0x4a3bb8, 0x9d8cf2, 0xd6fbff, 0x7f78dc, 0x8f9be8, 0x9fadf0, 0xc9d6ff]
  :reef       => [0x35d0dc, 0x0f93bd, 0x0a6399, 0x0a4a7c, 0x5db3ae, 0x3b949e, 0xa5d6c2]
  :embers     => [0x16080c, 0x5c1414, 0xf0601f, 0x2b1012, 0x211416, 0x130b0d, 0xff7a1f]
  :moon       => [0x020208, 0x05060f, 0x171b30, 0x62667a, 0x9b9da8, 0x7a7c8b, 0xc2c3ca]
  :clouds     => [0x6f6fd6, 0xff9d8a, 0xffe2a8, 0xffc9bd, 0xffeae2, 0xf7d0d6, 0xffd27d]
}
