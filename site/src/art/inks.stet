// The colors that each world gives its drawings.
import ../rules/worlds { World }
import ./color { Color, mix }
import ./palettes { palette_of }

// The colors of the stem, shade, body, light and accent.
pub type Inks = [Color; 5]

const pencil: Inks = [0x8a7a60, 0xe2d6b8, 0xf0e6cc, 0xfbf6e8, 0xd9906f]

pub table foliage(world: World) -> Inks {
  :home or :sunflowers => [0x5d4130, 0x2c6b3c, 0x459045, 0x7dbb55, 0xf2665a]
  :paper               => pencil
  :jungle              => [0x26291a, 0x0c3524, 0x17573a, 0x358a48, 0xff6f91]
  :dunes               => [0x8a5a34, 0x35704c, 0x55945a, 0x93bf6a, 0xff6f8d]
  :snow                => [0x4a3d45, 0x2a5058, 0xcfdcef, 0xffffff, 0xd63a45]
  :autumn              => [0x43261c, 0x8f2a1c, 0xc94a22, 0xee8133, 0xffc94d]
  :flood               => [0x2a3232, 0x24504c, 0x3d7562, 0x6d9e7c, 0xf9d3e0]
  :blossom             => [0x58384a, 0xdc7ba6, 0xf4a3c3, 0xffd3e3, 0xffffff]
  :lanterns            => [0x0c0f26, 0x101a3c, 0x1a2c52, 0x2b4468, 0xffc45e]
  :toadstools          => [0xb9b3e6, 0x5c2591, 0xc0359b, 0xffd0f2, 0x5ff5d6]
  :crystal             => [0x4a3bb8, 0x4b6fdc, 0x74c4f5, 0xdcfbff, 0xffffff]
  :reef                => [0x06304a, 0x0a5a60, 0x15816c, 0x46ad7c, 0xffd84d]
  :embers              => [0x120709, 0xc22f14, 0xff7a1f, 0xffd45e, 0xffa63d]
  :moon                => [0x33354a, 0x484b60, 0x8b8e9e, 0xd3d4dc, 0xffffff]
  :clouds              => [0x7a4b3a, 0xf2b1bd, 0xffdcd6, 0xfff6ee, 0xffd27d]
}

// For whatever should stand out from the foliage.
pub table contrast(world: World) -> Inks {
  :jungle     => [0x3c3a1e, 0x176038, 0x2f8f45, 0x79c455, 0xff4d4d]
  :dunes      => [0x5a3524, 0xa85a34, 0xcf8248, 0xefb272, 0x5a3524]
  :snow       => [0x55495a, 0xb4c6e4, 0xdde8f7, 0xffffff, 0xd63a45]
  :autumn     => [0x43261c, 0xb8741a, 0xe3a324, 0xfad353, 0x7a2a1c]
  :blossom    => [0x58384a, 0xe3bcdc, 0xfae4f0, 0xffffff, 0xf078a8]
  :sunflowers => [0x4d2c14, 0x3d7d2e, 0xf09a12, 0xffd42a, 0x9c6526]
  :toadstools => [0x9fc4e6, 0x22307a, 0x4d5be0, 0xc9f2ff, 0xffe27a]
  :crystal    => [0x4a3bb8, 0x9a4fd6, 0xe28cf0, 0xffe0fb, 0xffffff]
  :reef       => [0x06304a, 0xb8487e, 0xf7717a, 0xffd0b0, 0xffd84d]
  :embers     => [0x120709, 0x120a0e, 0x2e1a1e, 0x8f2f1a, 0xffa63d]
  :clouds     => [0x7a4b3a, 0xd9b3e3, 0xffdcd6, 0xfff0f4, 0xffd27d]
  _           => foliage(world)
}

// Here the five are the door, roof, shaded wall, lit wall and windows.
pub table masonry(world: World) -> Inks {
  :home or :sunflowers => [0x3f6b5a, 0xb5523c, 0xdccbb0, 0xfaf1dc, 0x4a6d8c]
  :paper               => pencil
  :jungle              => [0x0c2418, 0x2a6b3a, 0x55734e, 0x7f9a68, 0x0c2418]
  :dunes               => [0x5a3524, 0x1f9fb5, 0xdba468, 0xf9dca4, 0x5a3524]
  :snow                => [0xa32f38, 0xffffff, 0x7d5a4c, 0xa37860, 0xffd470]
  :autumn              => [0x43261c, 0x6b3524, 0xd9ac78, 0xf7d9a4, 0xffb13d]
  :flood               => [0x1c2c34, 0x3a4c5a, 0x7f979c, 0xaabdbb, 0xffdf8f]
  :blossom             => [0xc2405a, 0x6d5a9c, 0xefd5dc, 0xfff6f2, 0x8f7fc0]
  :lanterns            => [0x0c0f26, 0x1a1436, 0x4a3d68, 0x75587c, 0xffc45e]
  :toadstools          => [0x14072b, 0x7a2585, 0x35307a, 0x51509c, 0x5ff5d6]
  :crystal             => [0x4a3bb8, 0x8a5fe0, 0xb5dcfa, 0xecfdff, 0xe28cf0]
  :reef                => [0x06304a, 0x1c6a7c, 0x4aa3b0, 0x86cfca, 0x06304a]
  :embers              => [0x0a0406, 0x120709, 0x2a1518, 0x47211e, 0xff8a2a]
  :moon                => [0x33354a, 0x5a6488, 0xb0b4c6, 0xeceef6, 0x6fe0ff]
  :clouds              => [0xb8743a, 0xf0b03d, 0xf5d5d0, 0xffffff, 0x8f86dc]
}

// Clouds take their colors from the sky.
pub fn vapor(world: World) -> Inks {
  palette = palette_of(world)
  lit = match world {
    :flood | :embers | :lanterns | :toadstools | :jungle => mix(palette.sky, palette.horizon, 0.3)
    :reef => palette.hills
    else => mix(palette.horizon, 0xffffff, 0.6)
  }

  shade = mix(lit, palette.sky, 0.4)
  [shade, shade, lit, lit, lit]
}
